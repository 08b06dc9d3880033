# Outage Report Merger

An HTTP service on Postgres that groups customers' power outage reports into incidents, which dispatchers merge, split and close without losing a report.
