# Writes the load that README.md's times are for: python3 bench/make_load.py FOLDER [MEGABYTES]
#
# FOLDER gets pairs.tsv, keep.txt, and the same manuals twice: as pages/ and as exports/. English
# words and their frequencies come from the prose that ships with Python. The rest are made up.
import collections
import itertools
import pydoc_data.topics
import random
import re
import sys
import sysconfig
import textwrap
from pathlib import Path

folder = Path(sys.argv[1])
total_bytes = int(sys.argv[2] if len(sys.argv) > 2 else 2000) * 1_000_000
rng = random.Random(1)


def english_words():
    prose = list(pydoc_data.topics.topics.values())
    for path in sorted(Path(sysconfig.get_path("stdlib")).glob("*.py")):
        prose += re.findall(r'"""(.*?)"""', path.read_text(errors="replace"), re.S)
    counts = collections.Counter(re.findall(r"\b[a-z]{1,16}\b", " ".join(prose).lower()))
    return [word for word, _ in counts.most_common(8000)]


def made_up_words(syllables, endings):
    stems = ["".join(rng.choices(syllables, k=rng.choice([1, 2, 2, 3, 3, 4]))) for _ in range(3000)]
    words = syllables[:30] + [stem + rng.choice(endings) for stem in stems for _ in range(3)]
    return list(dict.fromkeys(words))


def in_any_case(term):
    return rng.choices([str, str.capitalize, str.title, str.upper], [80, 11, 6, 3])[0](term)


class Language:
    def __init__(self, words, term_count, space=" ", comma=",", stop="."):
        self.space, self.comma, self.stop = space, comma, stop
        nouns = [word for word in words[40:2500] if len(word) > 3 or not space]
        first_words = rng.sample(nouns[:400], term_count // 10)
        terms = {}
        while len(terms) < term_count:
            if len(terms) < term_count * 0.6:
                stem = rng.choice(nouns)[:5]
                kin = [word for word in nouns if word.startswith(stem)]
                terms.update(dict.fromkeys(kin[:rng.randint(1, 3)]))
            else:
                rest = rng.choices(nouns, k=rng.choice([1, 1, 2]))
                terms[space.join([rng.choice(first_words), *rest])] = None

        self.terms = rng.sample(list(terms), term_count)
        self.pairs = [(t, space.join(rng.choices(nouns, k=rng.choice([1, 1, 2])))) for t in self.terms]
        self.protected = [self.phrase_with_term(nouns) for _ in range(term_count // 8)]
        self.words = [word for word in words if word not in terms]
        self.word_weights = list(itertools.accumulate(1 / (i + 2) for i in range(len(self.words))))
        self.term_weights = list(itertools.accumulate(1 / (i + 10) for i in range(term_count)))

    def phrase_with_term(self, nouns):
        words = [rng.choice(self.terms if rng.random() < 0.9 else nouns), rng.choice(nouns)]
        return self.space.join(rng.sample(words, 2)).title()

    def run_of_words(self, count):
        words = rng.choices(self.words, cum_weights=self.word_weights, k=count)
        for i in range(count):
            dice = rng.random()
            if dice < 1 / 15:
                words[i] = in_any_case(rng.choices(self.terms, cum_weights=self.term_weights)[0])
            elif dice < 1 / 15 + 0.003:
                words[i] = rng.choice(self.protected)
        return words

    def sentence(self):
        words = self.run_of_words(rng.randint(6, 24))
        marks = ["{}" + self.comma] * 6 + ["`{}`", "**{}**", "“{}”", "{}’s", "{} —", "({})"]
        for i in rng.sample(range(len(words)), rng.randint(0, 2)):
            words[i] = rng.choice(marks).format(words[i])
        if rng.random() < 0.1:
            words[-1] = f"[{words[-1]}](../{'/'.join(english.run_of_words(2)).replace(' ', '-')}.md)"
        text = self.space.join(words)
        return text[0].upper() + text[1:] + self.stop

    def block(self):
        dice = rng.random()
        if dice < 0.15:
            return "#" * rng.randint(1, 3) + " " + self.space.join(self.run_of_words(4)).title()
        if dice < 0.25:
            lines = ["    {}_{} = {}.{}({}, 42)".format(*english.run_of_words(5)) for _ in range(6)]
            return "\n".join(["```python", *lines, "```"])
        text = self.space.join(self.sentence() for _ in range(rng.randint(1, 6)))
        return textwrap.fill(text, 80 if self.space else 40)


english = Language(english_words(), 640)
german = Language(made_up_words(
    "der die und in zu den das von mit ist an auf ein für ver be ge stel lung schlüs sel da tei wer "
    "grö ße än ner zei chen rich spei cher über lauf ord nut zer feh ler".split(),
    ["", "", "en", "e", "er", "ung", "t"]), 54)
russian = Language(made_up_words(
    "и в не на с по к из от за для что как при про ра ко ни ст ва ен то ли ре да ме те ло ль ка "
    "пол зо ват ним стр ой фай сер вер клю".split(),
    ["", "а", "ы", "ов", "ть", "ет", "ие", "ый"]), 53)
kanji = [chr(0x4E00 + rng.randrange(0x5000)) for _ in range(600)]
katakana = [chr(code) for code in range(0x30A2, 0x30F3)] + ["ー"] * 8
japanese = Language(
    "の を に は が と で します する から です ます こと この また など して ない ある いる".split() * 2
    + list(dict.fromkeys(
        "".join(rng.choices(kanji, k=2) if rng.random() < 0.6 else rng.choices(katakana, k=rng.randint(3, 7)))
        for _ in range(6000))),
    53, space="", comma="、", stop="。")
languages = [english, german, russian, japanese]

folder.mkdir(parents=True, exist_ok=True)
pairs = {old: new for language in languages for old, new in language.pairs}
(folder / "pairs.tsv").write_text("".join(f"{old}\t{new}\n" for old, new in pairs.items()))
(folder / "keep.txt").write_text("".join(f"{p}\n" for language in languages for p in language.protected))

# Pages are drawn from pools that are far too large for a branch predictor to learn.
shares = [12, 1, 1, 1]
pools = [[(language.block() + "\n\n").encode() for _ in range(8000 * share)]
         for language, share in zip(languages, shares)]
(folder / "exports").mkdir(exist_ok=True)
exports = [open(folder / "exports" / f"manual{i}.md", "wb") for i in range(5)]
written = 0
for number in itertools.count():
    if written >= total_bytes:
        break
    which = rng.choices(range(4), shares)[0]
    size = rng.randint(2000, 60_000) if rng.random() < 0.86 else rng.randint(60_000, 500_000)
    page = bytearray()
    while len(page) < size:
        page += b"".join(rng.choices(pools[which], k=4))
    path = folder / "pages" / ["en", "de", "ru", "ja"][which] / f"part{number // 400}" / f"page{number}.md"
    path.parent.mkdir(parents=True, exist_ok=True)
    path.write_bytes(page)
    rng.choices(exports, [3, 3.5, 4, 4.5, 5])[0].write(page)
    written += len(page)
