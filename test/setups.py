"""Helps the scripts in this folder to write setups."""

# With all of these, the hard setup is still small, but takes some 20 seconds to solve. With the
# first 12 or 13, it takes less than one.
HARD_HEAP = [2, 5, 9, 11, 12, 12, 13, 15, 17, 18, 19, 24, 26, 28, 29, 30]


def commas(items):
    return ",".join(map(str, items))


def hard_setup(heap):
    """Its words are in the order that the program prints them."""
    return f"pitchers=2x200:324 heap={commas(heap)} beaks=61,26 lifts=12,30"
