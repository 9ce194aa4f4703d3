../test/releasing.py