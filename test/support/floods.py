"""Draws the searches that someone might file to slow the server down or to fill it."""
from .line import DETAILS, with_note

# Letters of one to four bytes, a letter with marks on it, and one that's read as two.
ALPHABETS = ["bdfgjlmnr", "бвгджзклм", "ሀለሐመሠረሰ", "𐌰𐌱𐌲𐌳𐌴𐌵𐌶", ["कािीु", "खािीु", "गािीु"], ["xa", "xu"]]


def draw_wording(chance, alphabet, shape, stem_size):
    """Each part of the shape is a word, or "eh" for a new word with that ending."""
    room = (200 - len(" ".join(shape))) // max(shape.count("eh"), 1)
    letters = min(stem_size, room // len(alphabet[0].encode()))
    return " ".join(
        "".join(chance.choices(alphabet, k=letters)) + word if word == "eh" else word for word in shape
    )


def draw_flood(chance, size, word_counts=(4, 5, 6, 6)):
    """Returns searches of one drawn form, whose details all have the word Cali in common."""
    alphabet, stem_size = chance.choice(ALPHABETS), chance.choice([1, 8, 200])
    shapes = {}
    for detail in DETAILS[: chance.choice([1, 3, 5, 5])]:
        words = chance.choices(["eh", "eh", "al", "Cali"], k=chance.choice(word_counts) - 1)
        shapes[detail] = chance.sample(["Cali", *words], len(words) + 1)

    def describe():
        wordings = {detail: draw_wording(chance, alphabet, shape, stem_size) for detail, shape in shapes.items()}
        return with_note("; ".join(f"{detail}={wording}" for detail, wording in wordings.items()))

    if chance.random() < 0.3:
        return [(describe(), describe())] * size
    return [(describe(), describe()) for _ in range(size)]


def draw_compounds(chance, size, word_count):
    """Returns searches whose words each have so many listed names in them that they're read in every way."""

    def word():
        parts = chance.choices(["aminali", "aliyusuf", "aminalielena"], k=2 if word_count > 3 else 4)
        return "".join(chance.choice("bgmnrs") + part for part in parts) + chance.choice("bgmnr") + "eh"

    def describe():
        wordings = (" ".join(word() for _ in range(word_count)) for _ in DETAILS)
        return with_note("; ".join(f"{detail}={wording}" for detail, wording in zip(DETAILS, wordings)))

    return [(describe(), describe()) for _ in range(size)]
