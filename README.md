# Restricted Fund Awarder

An HTTP service on Postgres that awards scholarships from donor-restricted funds.
