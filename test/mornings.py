#!/usr/bin/env python3
"""Plays the built server on many full doorsteps at once, with the longest names, places and notes.

These players see only what a person would. They follow the printed lines character by character,
so the picture itself is checked against what's announced.
"""
import os
import random
import re
import socket
import subprocess
from concurrent.futures import ThreadPoolExecutor

PORT = int(os.environ["PORT"])
DOORSTEPS = 24
NAMES = [letter * 20 for letter in "ABCDEFGH"]
UNKNOWN = "I don't know that one. Type: help\n"


class Player:
    def __init__(self, first_line):
        self.socket = socket.create_connection(("127.0.0.1", PORT), timeout=60)
        self.lines = self.socket.makefile(encoding="utf-8")
        self.heard = ""
        self.welcome = self.ask(first_line)

    def ask(self, line):
        """Returns all that arrives before the answer to a nonsense line that follows this one."""
        self.socket.sendall(f"{line}\r\nover\r\n".encode())
        text = "".join(iter(self.next_line, UNKNOWN))
        self.heard += text
        return text

    def next_line(self):
        line = self.lines.readline()
        assert line, "the server hung up"
        return line

    def look(self):
        self.ask("")
        return self.ask("look")

    def code(self):
        return re.search(r"with: join (\w+)", self.welcome)[1]


def read_picture(text):
    """Returns the characters of the last picture by (y, x), with the first dot's place at (0, 0)."""
    lines = text.split("\n")
    top = max(i for i, line in enumerate(lines) if re.fullmatch(r" +a( +[b-z])+", line))
    rows = lines[top + 1 : lines.index("", top)]
    return {(y - 2, x - 7): c for y, row in enumerate(rows) for x, c in enumerate(row) if x > 2 and c != " "}


def loops_in(picture):
    """Returns each loop as the set of its arcs' middle characters."""
    loops = []
    for y, x in picture:
        if y % 2 == 1 and x % 4 == 2 and not any((y, x) in arcs for arcs in loops):
            dy, dx = 1, 2 if (y % 4 == 1) == (x % 8 == 6) else -2
            arcs = set()
            while (y, x) not in arcs:
                assert picture[y, x] in "-@", "a line is broken"
                arcs.add((y, x))
                y, x = y + dy, x + dx
                if picture.get((y, x)) != "X":
                    dy, dx = (dy, -dx) if y % 4 == 0 else (-dy, dx)
                y, x = y + dy, x + dx
            loops.append(arcs)
    return loops


def gaps_in(picture):
    """Returns each gap's command, and whether two different loops meet in it."""
    loops = loops_in(picture)
    dots = {(y, x) for y, x in picture if y % 4 == 0 and x % 8 == 0}
    name = lambda y, x: f"{chr(ord('a') + x // 8)}{y // 4 + 1}"
    for y, x in sorted(dots):
        for dy, dx in (0, 4), (2, 0):
            if (y + 2 * dy, x + 2 * dx) in dots:
                around = {(y + dy + up, x + dx + left) for up in (-1, 1) for left in (-2, 2)}
                command = f"bend {name(y, x)} {name(y + 2 * dy, x + 2 * dx)}"
                yield command, not any(around <= arcs for arcs in loops)


def will_arrive(view, final_picture):
    """Whether the one ant in a player's view reaches its stop on the final pattern."""
    [ant] = [spot for spot, c in read_picture(view).items() if c == "@"]
    stop = re.search(r"at stop (\d)", view)[1]
    [(y, x)] = [spot for spot, c in final_picture.items() if c == stop]
    [arcs] = [arcs for arcs in loops_in(final_picture) if ant in arcs]
    return any((y + up, x + left) in arcs for up in (-1, 1) for left in (-2, 2))


def note_from(seat, morning):
    return f"<{morning}:{seat}>".ljust(300, "\U0001f41c")


def play_morning(players, morning, rng, is_careful):
    """Returns each player's first sight of the pattern."""
    players[0].ask("start")
    for seat, player in enumerate(players):
        player.ask(f"write {note_from(seat, morning)}")
    first_views = [player.look() for player in players]
    turn = next(seat for seat, view in enumerate(first_views) if "Your turn." in view)
    while "Your turn." in (view := players[turn].look()):
        picture = read_picture(view)
        assert f"has {len(loops_in(picture))} loops" in view
        command, joins = rng.choice([gap for gap in gaps_in(picture) if gap[1] or not is_careful])
        assert ("Two loops join." in " ".join(players[turn].ask(command).split())) == joins
        turn = (turn + 1) % len(players)
    for player in players:
        player.look()
        player.ask("done")
    return first_views


def gather():
    players = [Player(f"new {NAMES[0]}")]
    code = players[0].code()
    players += [Player(f"join {code} {name}") for name in NAMES[1:]]
    for player in players:
        player.ask("place " + "\U0001f3e1" * 40)
    return players


def first_morning(number):
    players = gather()
    views = play_morning(players, 1, random.Random(number), is_careful=False)
    final_picture = read_picture(players[0].heard)
    for seat, view in enumerate(views):
        arrived = will_arrive(view, final_picture)
        assert all((f"<1:{seat}>" in player.heard) == arrived for player in players)
    return players


def come_back(first_visit):
    return Player(re.search(r"return \w+ [0-9a-f]{32}", first_visit.welcome)[0])


def second_morning(yesterdays_players):
    players = [come_back(old) for old in yesterdays_players]
    play_morning(players, 2, random.Random(0), is_careful=True)
    assert "ONE UNBROKEN LINE" in players[0].heard

    # Yesterday's stranded notes came on the tour, so everyone has had exactly one from each morning.
    for seat, player in enumerate(players):
        player.ask("")
        notes = re.findall(r'from (\w+):\n +"<(\d):(\d)>', player.ask("notes"))
        assert sorted(morning for _, morning, _ in notes) == ["1", "2"]
        assert all(name == NAMES[int(sender)] != NAMES[seat] for name, _, sender in notes)


def strand(players, morning):
    players[0].ask("start")
    for seat, player in enumerate(players):
        player.ask(f"write {note_from(seat, morning)}")
    turn = next(seat for seat, player in enumerate(players) if "Your turn." in player.look())
    for taken in range(16):
        players[(turn + taken) % 8].ask("bend c2 d2")


def gather_with_backlog():
    """Strands every note for ten mornings, so that eighty are riding."""
    players = gather()
    for morning in range(10):
        strand(players, morning)
    return players


def longest_backlog(_):
    """Delivers all eighty notes on one line."""
    players = gather_with_backlog()
    play_morning(players, 10, random.Random(0), is_careful=True)
    assert "You have no note to write" in players[0].heard
    assert [player.ask("notes").count(", from ") for player in players] == [10] * 8


def hand_over(player, name, next_name):
    """The player frees their seat. Returns whoever then joins under the next name."""
    code = player.code()
    player.socket.sendall(f"free {name}\n".encode())
    assert player.lines.read().endswith(f"{name}'s seat is free.\n")
    newcomer = Player(f"join {code} {next_name} replacing {name}")
    newcomer.ask("place " + "\U0001f3e1" * 40)
    return newcomer


def changing_hands(_):
    """With eighty notes riding, one seat is taken back, and another goes through fifty names."""
    players = gather_with_backlog()
    players[6] = hand_over(players[6], NAMES[6], NAMES[6])
    guests = [NAMES[7]] + [f"{i}".ljust(20, "\u732b") for i in range(50)]
    for name, next_name in zip(guests, guests[1:]):
        players[7] = hand_over(players[7], name, next_name)
    returned = [re.findall(r'unread, for (\w+):\n +"<\d:(\d)>', player.ask("notes")) for player in players]
    assert all(note == (NAMES[7], str(seat)) for seat, notes in enumerate(returned) for note in notes)
    assert returned[6] == returned[7] == []

    # Ten were for the player who was replaced. Each of the rest is read out, along with the new ones.
    views = play_morning(players, 10, random.Random(0), is_careful=True)
    assert [view.count("Your ant") for view in views[6:]] == [1, 1]
    tins = "".join(player.ask("notes") for player in players)
    assert len(re.findall(r'from \w+:\n +"<\d:\d>', tins)) == 70
    assert tins.count(f"from {NAMES[7]}:") == 10


def longest_refusal(_):
    """Every seat is free, and the newcomer's lines are as long as they can be."""
    players = gather()
    code = players[0].code()
    for name, player in reversed(list(zip(NAMES, players))):
        player.socket.sendall(f"free {name}\n".encode())
        player.lines.read()

    newcomer = Player(f"join {code} Asha replacing ".ljust(2048, "z"))
    assert re.findall("[A-H]{20}", newcomer.welcome) == NAMES[::-1]
    assert all(len(line) <= 78 for line in newcomer.welcome.split("\n"))
    assert f"Asha sits down in {NAMES[3]}'s" in newcomer.ask(f"join {code} Asha replacing {NAMES[3]}")


def longest_absence(_):
    """One player stays away while all the notes that can ride for them are delivered."""
    players = gather_with_backlog()
    away = players.pop()
    away.socket.sendall(b"quit\n")
    away.lines.read()
    play_morning(players, 10, random.Random(0), is_careful=True)
    back = come_back(away)
    assert f"While you were away, 10 notes came for you.\n{back.ask('notes')}{NAMES[7]} is back." in back.welcome
    assert not any("While you were away" in come_back(player).welcome for player in players + [away])


def serve(play, inputs, stop):
    server = subprocess.Popen([os.environ["PROGRAM"], "--listen", f"127.0.0.1:{PORT}"], stdout=subprocess.PIPE)
    try:
        assert server.stdout.readline().startswith(b"listening on")
        with ThreadPoolExecutor(DOORSTEPS) as pool:
            results = list(pool.map(play, inputs))
        stop(server)
        return results, server.wait(30)
    finally:
        server.kill()


doorsteps, _ = serve(first_morning, range(DOORSTEPS), subprocess.Popen.kill)
extremes = longest_backlog, changing_hands, longest_refusal, longest_absence
for play, inputs in [(second_morning, doorsteps)] + [(play, [0]) for play in extremes]:
    _, exit_code = serve(play, inputs, subprocess.Popen.terminate)
    assert exit_code == 0
