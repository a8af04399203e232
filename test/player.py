"""A slow player, who follows terms as README.md says and shares nothing with the program.

A conversation's lines are a dict by their names, and each is a list of replies, as (target, terms).
"""


def choose(lines, state, position):
    """A state is a line, and a set of the flags that are on and the replies that are used."""
    line, before = state
    (to, terms), on = lines[line][position], set(before)
    for verb, _, flag in (term.partition(" ") for term in terms):
        flag = flag or (line, position)
        if verb in ("if", "unless", "once") and (flag in before) != (verb == "if"):
            return None
        if verb in ("set", "once"):
            on.add(flag)
        if verb == "clear":
            on.discard(flag)
    return to, frozenset(on)


def is_stuck(lines, state):
    found, seen = [state], {state}
    for state in found:
        if state[0] == "END" or not lines[state[0]]:
            return False
        for position in range(len(lines[state[0]])):
            if (after := choose(lines, state, position)) and after not in seen:
                seen.add(after)
                found.append(after)
    return True


def heeding_only(flag, lines):
    """The lines without the terms that don't name this flag.

    That only gives more ways to end, so a player who's stuck in these is stuck in the real ones. It
    spares `is_stuck` from trying every combination of the other flags.
    """
    return {
        name: [(to, [term for term in terms if term.partition(" ")[2] == flag]) for to, terms in replies]
        for name, replies in lines.items()
    }
