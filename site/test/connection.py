#!/usr/bin/env -S python3 -B
"""The miller, when the connection fails. A page test has no real worker, and so can't show this."""
import sys
import time
from concurrent.futures import ThreadPoolExecutor

from chromium import Game

TWELVE_CHISELS = [
    (288, -69), (304, -48), (317, 17), (323, 0), (338, -24), (338, -9), (611, 173), (456, 77),
    (469, 119), (517, 122), (682, 291), (702, 221),
]


def ask(game):
    game.press("Tip the block", "Skip to the end", "Ask the miller")


def expect_plan(game, steps, kilograms):
    game.wait_for(f"Step 1 of {steps}\n", seconds=3)
    assert f"The miller promises {kilograms} kg" in game.text()


def expect_crowded_plan_without_a_pause(game):
    game.run("""
        var beat = performance.now(), longestPause = 0
        var pause = () => longestPause = Math.max(longestPause, performance.now() - beat)
        setInterval(() => { pause(); beat = performance.now() }, 20)""")
    ask(game)
    expect_plan(game, 10, 788)
    assert game.run("pause()") < 500, "the page froze"


def once_shown(answer):
    return lambda path: "serve" if path == "/" or path.startswith("/assets/main") else answer


def stalled_at_once(later):
    with Game("bank", [], once_shown("hold")) as game:
        ask(game)
        expect_plan(game, 3, 871)
        game.set_server(later)
        game.press("No thanks")
        ask(game)
        expect_plan(game, 3, 871)


def lost_after_five_seconds(answer):
    with Game("rise", TWELVE_CHISELS) as game:
        time.sleep(5)
        game.set_server(answer)
        expect_crowded_plan_without_a_pause(game)


def one_file_fails(answer, ending):
    is_lost = lambda path: path.endswith(ending) and not path.startswith("/assets/main")
    with Game("bank", [], lambda path: answer if is_lost(path) else "serve") as game:
        ask(game)
        expect_plan(game, 3, 871)


# If he asks for nothing, it can't matter what the connection does. Stet ends idle workers
# after ten seconds, and any whose search is called off.
def needs_nothing_after_five_seconds():
    with Game("rise", TWELVE_CHISELS) as game:
        time.sleep(5)
        requests = []
        game.server.answer_to = lambda path: requests.append(path) or "hold"
        for _ in range(3):
            ask(game)
            game.press("No thanks")
        time.sleep(11)
        ask(game)
        game.press("No thanks")
        expect_crowded_plan_without_a_pause(game)
        assert requests == [], f"it asked for {requests}"


def refused_at_once_and_back_for_five_seconds():
    with Game("rise", TWELVE_CHISELS, once_shown("refuse")) as game:
        time.sleep(2)
        game.set_server("serve")
        time.sleep(5)
        game.set_server("hold")
        expect_crowded_plan_without_a_pause(game)


CASES = [
    (stalled_at_once, "hold"),
    (stalled_at_once, "serve"),
    (lost_after_five_seconds, "hold"),
    (lost_after_five_seconds, "refuse"),
    (needs_nothing_after_five_seconds,),
    (refused_at_once_and_back_for_five_seconds,),
    *[(one_file_fails, how, file) for how in ["hold", "refuse", "error"] for file in [".js", ".wasm"]],
]


def passes(case):
    test, *arguments = case
    try:
        test(*arguments)
    except AssertionError as failure:
        print(f"{test.__name__}{arguments} failed: {failure}")
        return False
    return True


# Most of a case is waiting, so two run at a time.
with ThreadPoolExecutor(2) as pool:
    sys.exit(0 if all(list(pool.map(passes, CASES))) else 1)
