# Signature Authority Lookback

An HTTP service that records engineers' authority to sign test reports, and traces which approvals
need redoing when that authority is withdrawn retroactively.
