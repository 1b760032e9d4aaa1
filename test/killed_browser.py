#!/usr/bin/env python3
"""Plays in a real Chromium, kills it, and expects the work to be there when it's opened again."""
import time

from chromium import Browser, new_profile

with new_profile() as profile:
    with Browser(profile) as browser:
        tab = browser.open("undercard-1")
        tab.click("Carmen: no move yet", "Cross out Puma", "Condor or Twister?")
        tab.wait_for("Condor beats Twister")
        time.sleep(3)

    # Opening another match saves its bookmark, and that mustn't overwrite what's being brought back.
    with Browser(profile) as browser:
        tab = browser.open("undercard-2")
        tab.click("Previous match")
        tab.wait_for("Carmen: Condor, Lightning, Twister or Volcano", "Condor beats Twister")

        # The trial begins with the later of its two wrestlers, so their order has to be kept too.
        tab.click("What if", "Marta: no move yet", "Cross out Twister",
                  "Juana: no move yet, 2 wins", "Cross out Condor")
        tab.wait_for("Juana: Puma, Lightning, Twister or Volcano, 2 wins (trial)")
        time.sleep(3)

    with Browser(profile) as browser:
        tab = browser.open("undercard-1")
        tab.wait_for("Juana: Puma, Lightning, Twister or Volcano, 2 wins (trial)")
        tab.click("Rule it out")
        tab.wait_for("Marta: Twister", "Juana: no move yet, 2 wins",
                     "Carmen: Condor, Lightning, Twister or Volcano", "Condor beats Twister")
