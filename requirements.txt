# files: legacy/roomcode.py
