# Loads That Lead Home

An HTTP load board that offers truck drivers short chains of loads that fit their hours and end at
home by a promised time. SPEC.md describes it.
