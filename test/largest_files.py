#!/usr/bin/env python3
"""Opens the largest files that the limits allow in the built page, and times it in Chromium.

A page test's clock is simulated, so it can't do this. The limit is put on the time that the page's
thread worked, and so leaves out any wait for the tests that are running beside this one.
"""
import os
import sys

sys.dont_write_bytecode = True
from chromium import Page, with_page

MOST_SECONDS = 2.0
KINDS = "turn ramp shift slip traction obstacle stop restart dropout reconnect help dock".split()


class TimedPage(Page):
    """Opens files and presses buttons, and prints how long the page worked on each."""

    def __init__(self, *arguments):
        super().__init__(*arguments)
        self.call("Performance.enable", timeDomain="threadTicks")

    def work_done(self):
        metrics = self.call("Performance.getMetrics")["metrics"]
        return next(metric["value"] for metric in metrics if metric["name"] == "TaskDuration")

    def visit(self, steps):
        self.call("Page.navigate", url=f"{self.site}/?steps={steps}&logs=file")
        self.wait_for("document.querySelector('.awaiting')")

    def choose(self, path):
        field = self.run("document.querySelector('input[type=file]')", by_value=False)
        self.call("DOM.setFileInputFiles", files=[path], objectId=field)

    def open(self, name, text):
        path = f"{self.folder}/{name}"
        with open(path, "w", encoding="utf-8") as file:
            file.write(text)
        before = self.work_done()
        self.choose(path)
        self.wait_for(f"document.querySelector('main').textContent.includes({name!r})")
        print(f"{self.work_done() - before:5.2f} s  {name}, {os.path.getsize(path):,} bytes", flush=True)

    def press(self, selector):
        before = self.work_done()
        self.run(f"document.querySelector({selector!r}).click()")
        self.wait_for("true")
        seconds = self.work_done() - before
        print(f"{seconds:5.2f} s    {selector}", flush=True)
        return seconds

    def change_a_step(self):
        # The first change keeps the lanes, and the second has them all drawn afresh.
        for change in ['[aria-label="Remove step 6"]', '[aria-label^="Step 3 doesn"]']:
            expect_quick(lambda: max(self.press(change), self.press('[aria-label="Undo"]')))

    def open_a_run(self, names):
        def open_and_close():
            seconds = self.press(".lanes .run")
            assert self.texts("dialog h2") == ["Run " + " beside ".join(names)]
            assert self.texts("dialog .fate")
            self.press('dialog [aria-label="Close"]')
            return seconds

        expect_quick(open_and_close)

    def expect_totals(self, *totals):
        found = self.texts("[role=tab] .badge")[:3]
        assert found == [str(total) for total in totals], found


def expect_quick(timed):
    """The same work varies by half on a busy machine, so this goes by the best of three."""
    assert any(timed() <= MOST_SECONDS for _ in range(3)), f"That took over {MOST_SECONDS} s"


def file_of(runs):
    """Each run is its first four cells, and a list of its times in milliseconds with their events."""
    rows = [f"{names},{at / 1000},{event}\n" for names, events in runs for at, event in events]
    return "Run,Robot,Floor,Load,Time,Event\n" + "".join(rows)


def the_most_rows(page):
    """Every run slips ten times a second, and one more row is refused."""
    events = [(100 * i, "slip") for i in range(499)] + [(50_000, "delivered")]
    text = file_of((f"R{run},Kit,Epoxy,Heavy", events) for run in range(200))
    page.visit("slip-5_no-help-30_slip-30_slip-30_slip-30_dock-30")
    page.open("slips.csv", text)
    page.change_a_step()
    page.expect_totals(0, 0, 200)
    page.press('[aria-label="200 ruled out at step 6"]')
    page.open_a_run(["R0"])
    page.open("one-more.csv", text + "R0,Kit,Epoxy,Heavy,1,battery\n")
    assert page.texts(".refusal li") == ["A file may have at most 100,000 rows under its header."]


def pairs_that_chatter(page, name, steps, time_of, kinds, pairs=100):
    """Only the even runs dock, and they have load shifts where the others have the last of kinds."""
    def events_of(run):
        own = kinds[:-1] + [kinds[-1] if run % 2 else "shift"]
        events = [(time_of(i), own[i % len(own)]) for i in range(498)]
        return events + [(time_of(498), "help" if run % 2 else "dock"), (900_000, "delivered")]

    page.visit(steps)
    page.open(name, file_of((f"R{run},Kit,Epoxy,Heavy", events_of(run)) for run in range(2 * pairs)))
    page.change_a_step()
    page.expect_totals(pairs, 0, pairs)
    page.press(".clue.kind-shift")
    page.change_a_step()
    page.open_a_run(["R0", "R1"])


def the_fullest_lanes(page, steps):
    """A log that's too short to be thinned has the most badges that move aside for each other."""
    def events_of(run):
        others = [kind for kind in KINDS if kind not in ("slip", "shift", "dock")]
        kinds = ["slip"] * 5 + others + ["ramp" if run % 2 else "shift"] * 10 + ["help"] * 6
        events = [(100 * i, kind) for i, kind in enumerate(kinds)]
        return events + [(4000, "help" if run % 2 else "dock"), (900_000, "delivered")]

    page.visit(steps)
    page.open("fullest-lanes.csv", file_of((f"R{run},Kit,Epoxy,Heavy", events_of(run)) for run in range(184)))
    page.press(".clue.kind-shift")
    page.change_a_step()
    page.open_a_run(["R0", "R1"])


def the_most_runs(page):
    def run_of(run):
        names = [f"{number:W>40}" for number in (run, run, run % 20, run // 100)]
        events = [(i * (100 * (1 + run % 7) + 1), "slip") for i in range(48)]
        return ",".join(names), events + [(34_000, "help" if run % 2 else "dock"), (86_400_000, "delivered")]

    lines = file_of(map(run_of, range(2000))).splitlines()
    room = 50_000_000 - sum(len(line) + 2 for line in lines)
    text = "".join(f"{line},{'n' * (room // len(lines))}\n" for line in lines)
    text += " " * (50_000_000 - len(text))
    page.visit("slip-5_slip-30_slip-30_slip-30_slip-30_dock-30")
    page.open("fullest.csv", text)
    page.change_a_step()
    page.expect_totals(1000, 0, 1000)
    page.press("[role=tab]:last-child")
    page.change_a_step()
    page.open("one-byte-more.csv", text + " ")
    assert page.texts(".refusal li") == ["A file may have at most 50 MB."]


def the_last_choice_wins(page):
    """The fullest file is still being read when a small one is chosen."""
    page.visit("slip-5")
    page.choose(f"{page.folder}/fullest.csv")
    page.open("small.csv", file_of([("R,Kit,Epoxy,Heavy", [(0, "slip")])]))
    page.run("new Promise(resolve => setTimeout(resolve, 2000))")
    assert page.texts(".which") == ["Searching small.csv"]


def the_most_names(page):
    page.visit("slip-5_slip-30_slip-30_slip-30_slip-30_dock-30")
    page.open("codes.csv", file_of([("R,Kit,Epoxy,Heavy", [(i, f"code {i}") for i in range(100_000)])]))
    page.change_a_step()
    assert page.texts(".unsearched li")[0] == "code 0 (1 row)"


def try_them_all(page):
    the_most_rows(page)
    slips = "slip-5_slip-30_slip-30_slip-30_slip-30_dock-30"
    pairs_that_chatter(page, "all-at-once.csv", slips, lambda i: 0, ["slip"] * 9 + ["ramp"])
    pairs_that_chatter(page, "a-clue-chatters.csv", slips, lambda i: i // 2 * 100, ["slip"] * 2 + ["ramp"])

    # A list of up to about 4,000 pixels is drawn whole, so 92 pairs are slower than 100.
    stops = ["slip"] + ["stop", "restart"] * 3 + ["ramp"]
    pairs_that_chatter(page, "stop-and-go.csv", slips, lambda i: 300 * i, stops, pairs=92)
    others = [kind for kind in KINDS if kind not in ("shift", "help", "dock")]
    pairs_that_chatter(page, "every-kind.csv", slips, lambda i: 300 * i, others, pairs=92)
    pairs_that_chatter(page, "every-millisecond.csv", slips, lambda i: i, stops, pairs=92)
    pairs_that_chatter(page, "between-tenths.csv", slips, lambda i: 301 * i, stops, pairs=92)
    the_fullest_lanes(page, slips)
    the_most_runs(page)
    the_last_choice_wins(page)
    the_most_names(page)


if __name__ == "__main__":
    with_page(try_them_all, TimedPage)
