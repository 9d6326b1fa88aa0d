#!/usr/bin/env python3
"""Stands in for a real tool: it turns its inputs into 4 MB that depend only on them."""
import hashlib
import sys
from pathlib import Path

output, *inputs = map(Path, sys.argv[1:])
output.write_bytes(hashlib.shake_128(b"".join(i.read_bytes() for i in inputs)).digest(4_000_000))
