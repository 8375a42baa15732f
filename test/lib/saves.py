"""What the page saves, for the cloths in site/src/rules/sample.tests."""
import json

DYES = dict(zip("YGRBKW", ["gold", "green", "red", "blue", "black", "white"]))


def strip(letters):
    return [DYES[letter] for letter in letters.replace(" ", "")]


def attempt(model, answer=None, noticed=True, is_guided=False):
    return dict(
        model=strip(model), answer=strip(answer or model), noticed=noticed, is_guided=is_guided
    )


NINE = [
    attempt("YGGY YGGY"),
    attempt("RBKB RBKB RBKB RBKB"),
    attempt("YKR YKR YKR YKR", "KR YKR YKR YKR"),
    attempt("GYRB BRYG GYRB", "GYRB BRYG"),
    attempt("WB YRK KRY", "WB YRK KRY G", noticed=False),
    attempt("YKGR YKBR RBKY RGKY"),
    attempt("RYGBKW WKBGYR BGYR", "RYGBKW WKBGYR KK"),
    attempt("GK YRBWY YWBRY", "GK YRBW", noticed=False),
    attempt("YGRBKWGY", "YGRK", noticed=False),
]

PAIRS = [
    attempt("GYRB BRYG GYRB", "GYRB BRYG"),
    attempt("WKRG WKRG GRKW", is_guided=True),
    attempt("YGRB YKRB BRKY BRGY", is_guided=True),
    attempt("YGRB BRGY YGRB BRGY"),
    attempt("GK YRBWY YWBRY", is_guided=True),
    attempt("RYGBK KBGYR WG"),
    attempt("RYGBKW WKBGYR BGYR"),
    attempt("KWBYGR KWBYGR RGYB", is_guided=True),
]


def cloth(strips, kind="nine", pace="steady"):
    return dict(pace=pace, kind=kind, strips=strips)


STUDYING = {"studying": 0}


def weaving(length, letters):
    return {"weaving": dict(room=length + 2, blocks=strip(letters), group_start=0)}


def saved(current, shelf=(), model=None, progress=None):
    texts = {"chest": json.dumps(dict(cloth=current, finished=shelf))}
    if model:
        kept = dict(id=1, cloth=current, model=strip(model), progress=progress)
        texts["unfinished"] = json.dumps(kept)
    return texts
