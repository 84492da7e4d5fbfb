# Learners who leave and return

An HTTP service on Postgres that derives periods of participation from attendance across a city's adult English classes.
