# Catch Effort Standardizer

An HTTP service on Postgres that standardizes catch per unit effort across gears and soak times,
and warns each vessel before it crosses its season quota.
