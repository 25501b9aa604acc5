# A sample to start from. The group should extend it for the languages of its own callers.
# Case, accents, apostrophes and doubled letters never count, so they needn't be listed.
# The order of the lines, and of the members of each, doesn't matter.
# A file that lists nothing is accepted with no warning, and then Mohamed misses Mehmet.

# Letters that stand for the same sound, anywhere in a word. Listing more can take a match away, where
# the new letters overlap others. For example, with ai = ei listed, Leila misses Leyla.
letters: u = o = ou = oo
letters: i = e = y = ee = ie
letters: k = c = q = ck
letters: sh = ch = sch
letters: j = dj = dzh
letters: f = ph
letters: v = w
letters: h = kh
letters: d = dh
letters: t = th
letters: g = gh
letters: ks = x

# The same, but only at the end of a word.
endings: a = ah = eh

# Whole names, of people or of places.
names: Mohamed = Muhammad = Mehmet = Maxamed = Mohd = محمد
names: Ahmed = Ahmad = Axmed = أحمد
names: Hassan = Xasan = Hassen = حسن
names: Hussein = Husayn = Xuseen = حسين
names: Ali = Cali = علي
names: Yusuf = Yousef = Joseph = يوسف
names: Fatima = Fatma = Faadumo = فاطمة
names: Amina = Aamino = أمينة
names: Abdulrahman = Abdirahman = Abdelrahman = Abd al Rahman
names: Oleksandr = Aleksandr = Alexander = Sasha = Олександр
names: Olena = Elena = Олена
names: Aleppo = Halab = حلب
names: Kismayo = Chisimaio
names: Mogadishu = Muqdisho = Xamar

# Words that say nothing by themselves.
ignore: al el abd abdul abdel bin bint ibn de la van camp

# Ways to say that a family name, a parent or a home isn't known. These count only as they're spelled here.
# Keep this line in the group's own list, or "unknown" is scored as a name.
unknown: unknown = not known = don't know
