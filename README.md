# Garden Show Trophy Table

An HTTP service on Postgres that turns a gardening club's class placings into trophy winners.
