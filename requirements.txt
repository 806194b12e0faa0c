# files: legacy/atoll_supply.py
