#!/usr/bin/env python3
"""Checks that a seed's booklet is as it always was, byte for byte, since readers keep seeds."""
import hashlib

from program import run

for arguments, digest in [
    ("--seed 6 --count 7", "9b36c7a714356b771006716c4c9c685a1ca57f4bc0f842df355777353f3550b2"),
    ("--seed 7 --count 5 --height 22 -g easy -g medium", "99b4234da9b878e3efd9a0b76eeb7d0672b5a0fb84836d0cd59947fd675f7ee6"),
]:
    assert hashlib.sha256(run(arguments)).hexdigest() == digest, arguments
