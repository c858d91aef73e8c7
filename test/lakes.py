"""Finds lakes and solutions by the spec alone, with a slow search of its own."""


def shore(lake):
    steps = [(1, 0), (-1, 0), (0, 1), (0, -1)]
    return {(x + dx, y + dy) for x, y in lake for dx, dy in steps} - lake


def lake_at(numbers, square):
    lake = frozenset([square])
    while more := {other for other in shore(lake) if numbers.get(other) == numbers[square]}:
        lake |= more
    return lake


def possible_lakes(start, dry, numbers):
    """Yields each lake that could cover `start`. If that has no clue, it may be of any size."""
    clue = numbers.get(start)
    usable = {square for square in dry if numbers.get(square, clue) == clue}
    shapes = {frozenset([start])}
    for area in range(1, (clue or len(dry)) + 1):
        if area > 1:
            shapes = {lake | {square} for lake in shapes for square in shore(lake) & usable}
        if clue in (None, area):
            yield from (lake for lake in shapes if area not in map(numbers.get, shore(lake)))


def solutions(dry, numbers):
    """Yields every solution, by trying whole lakes: first those with a clue, and then the rest."""
    if not dry:
        yield numbers
        return
    start = min(dry, key=lambda square: (square not in numbers, numbers.get(square), square))
    for lake in possible_lakes(start, dry, numbers):
        yield from solutions(dry - lake, numbers | dict.fromkeys(lake, len(lake)))
