"""Contents and setups that several scripts publish. A setup is a dict of paths and their bytes."""

# Their hashes are in the order C, D, E, A, B.
A, B, C, D, E = b"a" * 1_000_000, b"b" * 1_000, b"c" * 2_000, b"d" * 600, b"e" * 100

BOTH = ["art", "math"]


def samples(conf, paint="paint"):
    system = {"os/big": A, "os/conf": conf}
    return {"art": system | {paint: D}, "math": system | {"graph": E, "demo": D}}


# Setups with programs to mark. before_marks.tar.gz has them too, so they can't be changed.
SYSTEM = {"os/sh": B, "os/conf": C}
ART, MATH = SYSTEM | {"bin/paint": D}, SYSTEM | {"graph": E}
PROGRAMS = ["bin/paint", "os/sh"]
