"""Works out a conversation's findings in plain ways that share nothing with the program.

A conversation is what invent.py makes. None stands for the moment after it has ended.
"""
from collections import defaultdict


def reached(links, starts):
    """What the starts lead to, nearest first."""
    found, seen = list(starts), set(starts)
    for node in found:
        for to in links[node]:
            if to not in seen:
                seen.add(to)
                found.append(to)
    return found


class Routes:
    def __init__(self, lines):
        self.targets, self.sources = defaultdict(list), defaultdict(list)
        for line, (_, replies) in enumerate(lines):
            for _, to in replies or [("", None)]:
                self.targets[line].append(to)
                self.sources[to].append(line)
        self.can_end = set(reached(self.sources, [None]))
        order = reached(self.targets, [0])
        self.playable = set(order)

        # The lines on every route to a line are itself, and those on every route to all its
        # sources. Each set is a number, with a bit for each line.
        everything = (1 << len(lines)) - 1
        on_every_route = defaultdict(lambda: everything, {0: 1})
        has_changed = True
        while has_changed:
            has_changed = False
            for line in order[1:]:
                common = everything
                for source in self.sources[line]:
                    common &= on_every_route[source]
                if line is not None:
                    common |= 1 << line
                has_changed |= common != on_every_route[line]
                on_every_route[line] = common

        # The routes to the last of them use all the rest.
        order = [line for line in order if line is not None]
        owners = {on_every_route[line]: line for line in order}
        self.gates = {line: owners[on_every_route[line] ^ 1 << line] for line in order[1:]}
        self.required = {line for line in order if 0 in self.can_end and on_every_route[None] >> line & 1}

        # A trapped line is in a closed loop if all that it leads to leads back to it.
        ahead = {line: set(reached(self.targets, [line])) for line in range(len(lines)) if line not in self.can_end}
        self.in_loop = {line for line in ahead if all(line in ahead[other] for other in ahead[line])}
