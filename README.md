# Shared furnace loads

An HTTP service that combines spring alloy samples into furnace loads, and judges each sample from the load's temperature log.
