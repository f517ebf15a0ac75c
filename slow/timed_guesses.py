#!/usr/bin/env python3
# Times right and wrong guesses at a write-only value on the built server. Anything else on the
# machine disturbs it, so README.md says how to run it by hand.
import random
import string
import time
from statistics import median

from devices import entry, import_device, sub_entry
from harness import call, copy, push, two_servers

RIGHT, WRONG, ALSO_WRONG = 4821, 4820, 4819
TRIES = 200


def import_lock(name, pin, others):
    return import_device(name, [entry(8448, [sub_entry(1, "uint16", pin, "PIN")] + others, rights="write_only")])


def milliseconds(request):
    began = time.perf_counter()
    request()
    return (time.perf_counter() - began) * 1000


def chance_of_gap(first, second):
    """How often the medians are as far apart if the times are dealt out at random."""

    def gap(times):
        return abs(median(times[: len(first)]) - median(times[len(first) :]))

    both = first + second
    return sum(gap(random.sample(both, len(both))) >= gap(both) for _ in range(5000)) / 5000


def compare_guesses(label, time_guess):
    times = {RIGHT: [], WRONG: [], ALSO_WRONG: []}
    for guess in random.sample(list(times) * TRIES, len(times) * TRIES):
        times[guess].append(time_guess(guess))

    chance = chance_of_gap(times[RIGHT], times[WRONG])
    medians = ", ".join(f"{guess}: {median(taken):.3f} ms" for guess, taken in times.items())
    print(f"{label}: {medians}. The first two differ so much by chance {chance:.0%} of the time.")
    assert chance > 0.001


def try_spare(source, name, others):
    spare = import_lock(name, 0, others)

    def copy_pin():
        assert copy(source, spare) == {"copied": 1, "skipped": []}

    def write(guess):
        call(204, "PUT", f"{spare}/entries/8448/1", {"value": guess})

    def write_in_batch(guess):
        push(spare, [{"index": 8448, "sub_index": 1, "value": guess}])

    compare_guesses(f"{name}, a write", lambda guess: copy_pin() or milliseconds(lambda: write(guess)))
    compare_guesses(f"{name}, a batch", lambda guess: copy_pin() or milliseconds(lambda: write_in_batch(guess)))
    compare_guesses(f"{name}, a copy", lambda guess: write(guess) or milliseconds(copy_pin))


with two_servers():
    source = import_lock("Lock", RIGHT, [])
    strings = [sub_entry(at, "string", "".join(random.choices(string.ascii_letters, k=254))) for at in range(2, 256)]
    try_spare(source, "Spare lock", strings)
    try_spare(source, "Small lock", [])
