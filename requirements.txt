# files: python/ordo.py
