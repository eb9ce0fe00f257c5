# Enumeration district return service

An HTTP service on Postgres that collects census household returns, manages address assignments,
and publishes tables from which small counts can't be worked out.
