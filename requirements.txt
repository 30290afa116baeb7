# files: legacy/availability.py
