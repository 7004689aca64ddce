# Host Readiness Probe

A UDP responder that tells a load balancer whether this machine should get work.
