"""The archive's older availability check.

Its mistakes are kept on purpose, since `cleared compare` is there to show them. It treats a renewal
as one more contract that has to be in force, and knows nothing of territories, outlets or
exclusives.
"""


def availability(contracts):
    """Returns the first and the last day on which a program may be shown, or None if it never may.

    Each contract has a `start` and an `end`, which are dates. An end of None, in a contract or in
    the answer, means that there's no end.
    """
    if not contracts:
        return None
    start = max(contract.start for contract in contracts)
    end = min((contract.end for contract in contracts if contract.end is not None), default=None)
    if end is not None and end < start:
        return None
    return start, end
