# Delegation Security Audit

An HTTP service that stores probes' observations of DNS delegations, and labels each child zone that
matches an operator's saved filter as secure, insecure or bogus.
