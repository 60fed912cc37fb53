# Incident Command Handover
A TCP console that tracks who owns each role and action during an outage.
