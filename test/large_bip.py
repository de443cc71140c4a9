#!/usr/bin/env python3
"""Runs large.py on a bip scan whose lines are read in three blocks, the last of them ragged."""
import subprocess
import sys
from pathlib import Path

large = Path(__file__).with_name("large.py")
subprocess.run([sys.executable, large, "3", "603", "250", "bip"], check=True)
