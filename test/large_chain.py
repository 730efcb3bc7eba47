#!/usr/bin/env python3
"""Enters a chain of 1,000 businesses into the built server, restarts it, and reads the chain back."""
import os
import urllib.error

from built_server import ADMIN, Browser, running

URL = os.environ["URL"]
TIER_SIZES = [200, 400, 300, 99, 1]  # from the factories to the one mill behind them all
admin = Browser(URL)


def name_of(tier, number):
    return f"t{tier}-{number}"


def place_of(name):
    return {"country": "india", "town": name.ljust(60, "\U00020000")}  # as long as a town can be


def answer(business, source_names):
    sources = [
        {"id": i, "name": name, "address": f"{name}@example.com", "place": place_of(name)}
        for i, name in enumerate(source_names)
    ]
    supply = {"buys": [{"id": 0, "name": "Cloth", "sources": sources}]}
    admin.call("on_behalf/answer", id=business["id"], answer={"now": {"name": business["name"], "supply": supply}})


def businesses_by_name():
    return {business["name"]: business for business in admin.call("mapping/whole_chain")["businesses"]}


def sources_of(tier, number):
    if tier + 1 == len(TIER_SIZES):
        return []
    return sorted({name_of(tier + 1, (2 * number + offset) % TIER_SIZES[tier + 1]) for offset in (0, 1)})


def enter_chain():
    admin.call("account/sign_in", **ADMIN)
    admin.call("brand/rename", name={"now": "Heron"})
    for number in range(TIER_SIZES[0]):
        admin.call("factories/add", name=name_of(0, number), address=f"{name_of(0, number)}@example.com")
    for tier, size in enumerate(TIER_SIZES[:-1]):
        known = businesses_by_name()
        for number in range(size):
            answer(known[name_of(tier, number)], sources_of(tier, number))
            if tier == 0:
                factory = known[name_of(tier, number)]
                admin.call("placing/set", id=factory["id"], place={"was": {}, "now": place_of(factory["name"])})


def check_chain():
    known = businesses_by_name()
    assert len(known) == sum(TIER_SIZES), len(known)
    names = list(known)  # by position
    for tier, size in enumerate(TIER_SIZES):
        for number in range(size):
            business = known[name_of(tier, number)]
            sources = [names[it["position"]] for material in business["materials"] for it in material["sources"]]
            assert sources == sources_of(tier, number) and business["is_factory"] == (tier == 0), business
            said = [it["said_place"]["town"] for material in business["materials"] for it in material["sources"]]
            assert said == [place_of(name)["town"] for name in sources], business
            set_town = business.get("set_place", {}).get("town")
            assert set_town == (place_of(business["name"])["town"] if tier == 0 else None), business
    try:
        answer(known[name_of(4, 0)], [name_of(0, 199)])
    except urllib.error.HTTPError as refusal:
        assert b"supply loop" in refusal.read()
    else:
        raise SystemExit("a loop through the whole chain was accepted")


for step in (enter_chain, check_chain):
    with running(os.environ["PROGRAM"], URL, {"DATA": "data"}):
        step()
