"""The Python side of legacy.stet."""
import availability as archive
from stet import Term


def availability(contracts):
    window = archive.availability(contracts)
    return None if window is None else Term(*window)
