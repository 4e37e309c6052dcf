"""A network of many sites around one hub, with the longest names and routes that are allowed."""
from collections import Counter
from concurrent.futures import ThreadPoolExecutor

from harness import ask, connect, listing, now, send_reports, timestamp

LINKS_PER_ROUTE, CLIENTS = 32, 40

# The checks expect every report to be recent. All of them end before the run begins, and on a slow
# machine that can last longer than the default of five minutes.
SERVER_OPTIONS = ["--recent", "60"]


def name(text):
    return text.ljust(64, "_")


def pair(number):
    return f"{name('hub')} {name(f'site-{number}')}"


def route(number):
    """Each hundred pairs share a trunk, and all their other links are their own."""
    own = [name(f"link-{number}-{hop}") for hop in range(1, LINKS_PER_ROUTE)]
    return [name(f"trunk-{number // 100}")] + own


def is_lossy(number):
    """The first trunk is bad, and so is one of every other pair's own links."""
    return number < 100 or number % 2 == 0


class LargeNetwork:
    def __init__(self, pairs, reports_per_pair):
        self.pairs, self.reports_per_pair = pairs, reports_per_pair
        self.began = now()

    def _seconds_ago(self, seconds):
        return timestamp(self.began - 1000 * seconds)

    def add_routes(self):
        def add_share(client):
            stream, since = connect(), self._seconds_ago(3600)
            for number in range(client, self.pairs, CLIENTS):
                reply = ask(stream, f"ROUTE {pair(number)} {since} {' '.join(route(number))}")
                assert reply == "OK", reply

        with ThreadPoolExecutor(CLIENTS) as pool:
            list(pool.map(add_share, range(CLIENTS)))

    def add_reports(self, part=slice(None)):
        """Sends all of the reports, or a part of them."""
        ages = range(self.reports_per_pair)
        spans = [(self._seconds_ago(age + 1), self._seconds_ago(age)) for age in ages]
        positions = range(self.pairs * self.reports_per_pair)[part]
        send_reports(
            (pair(number), *spans[age], 400, 200 if is_lossy(number) else 400)
            for age, number in (divmod(at, self.pairs) for at in positions)
        )

    def lossy_totals(self):
        """Returns the probes that each lossy pair has lost and sent."""
        return 200 * self.reports_per_pair, 400 * self.reports_per_pair

    def check_diagnosis(self):
        lines = listing("DIAGNOSE 60")
        expected = {f"suspect {name('trunk-0')} paths=100"} | {
            f"suspect {','.join(sorted(route(number)[1:]))} paths=1 indistinguishable"
            for number in range(100, self.pairs, 2)
        }
        assert {line for line in lines if line.startswith("suspect ")} == expected
        lost, sent = self.lossy_totals()
        counts = Counter(line.split()[0] for line in lines if f" lost={lost}/{sent} " in line)
        lossy_pairs = sum(map(is_lossy, range(self.pairs)))
        assert counts == {"lossy": lossy_pairs, "trend": len(expected) - 1}
        assert f"trend {name('trunk-0')} lost={100 * lost}/{100 * sent} ongoing" in lines
