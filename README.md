# Shared mail sender policy

An HTTP service where teams edit nested lists of permitted mail senders. SPEC.md describes it.
