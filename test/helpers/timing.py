"""Times the built program's answers."""
import time

from .server import ADMIN, call


def timed(what, work):
    """Prints how long the work takes. Returns its result, and that time in seconds."""
    began = time.monotonic()
    result = work()
    took = time.monotonic() - began
    print(f"{what}: {took:.2f} s", flush=True)
    return result, took


def expect_changes(year, ids):
    """A page may take three times as long as the year's draft, plus two seconds."""
    page, took = timed(f"changes of {year}", lambda: call(ADMIN, "GET", f"/reports/{year}/changes"))
    _, draft_took = timed(f"draft of {year}", lambda: call(ADMIN, "GET", f"/reports/{year}/draft"))
    assert [it["learner_id"] for it in page["items"]] == ids and not page.get("next"), (page, ids)
    assert took <= 3 * draft_took + 2, (year, took, draft_took)
