#!/usr/bin/env python3
"""Times new couples of every grade and size in Chromium, from the change of address to the charts.

    stet build && SITE=site/tmp/site python3 -B slow/waits.py
"""
import os, statistics, sys, time, unittest

sys.path.insert(0, os.path.join(os.path.dirname(__file__), "..", "test"))
from built_site import PageTest

COUPLES = 100


class Waits(PageTest):
    lifetime = 900

    # Chromium drops changes of address after 200 in ten seconds, which a run of quick couples can reach.
    flags = ["--disable-ipc-flooding-protection"]

    def go_to(self, wedding, words):
        start = time.monotonic()
        self.evaluate(f"history.pushState(null, '', '?wedding={wedding}'); dispatchEvent(new PopStateEvent('popstate'))")
        self.assertEqual(self.evaluate("location.search"), f"?wedding={wedding}")
        self.wait_for(words)
        return time.monotonic() - start

    def test_nine_in_ten_arrive_within_three_seconds(self):
        self.visit(1)
        for kind in [f"{grade}-{bed}" for grade in ["gentle", "middling", "tricky"] for bed in ["cradle", "single", "double"]]:
            waits = []
            for seed in range(COUPLES):
                self.go_to(1, "Ada & Tunde")
                waits.append(self.go_to(f"{kind}-{seed}", "A new couple has knocked"))
            in_time = sum(wait <= 3 for wait in waits)
            print(f"{kind}: median {statistics.median(waits):.1f} s, {in_time} of {COUPLES} within 3 s, "
                  f"and at worst {max(waits):.1f} s, for number {waits.index(max(waits))}", flush=True)
            with self.subTest(kind=kind):
                self.assertGreaterEqual(in_time, 0.9 * COUPLES)


unittest.main()
