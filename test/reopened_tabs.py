#!/usr/bin/env python3
"""Kills a browser, opens three matches at once, and expects the work, its trial and its star."""
import shutil
import time

from chromium import Browser, new_profile


def expect_work(tabs):
    for tab in tabs:
        tab.wait_for("Warm-up ★1")
    tabs[0].wait_for("Carmen: Puma", "Marta: Twister (trial)")
    assert "What if Marta uses Twister?" in tabs[0].run("document.body.innerText")


with new_profile() as crashed:
    with Browser(crashed) as browser:
        tab = browser.open("warm_up-1")
        tab.solve_by_hints()
        tab.click("Undercard", "Carmen: no move yet", "Puma", "What if", "Marta: no move yet",
                  "Twister")
        time.sleep(3)

    for _ in range(10):
        with new_profile() as profile:
            shutil.copytree(crashed, profile, symlinks=True, dirs_exist_ok=True)
            with Browser(profile) as browser:
                tabs = [browser.open(match)
                        for match in ["undercard-1", "title_night-3", "main_event-1"]]
                expect_work(tabs)
                tabs[0].reload()
                expect_work(tabs)
