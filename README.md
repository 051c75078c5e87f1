# Tunnel Auto-Bandwidth Console

An HTTP service that keeps each tunnel's bandwidth reservation in line with its traffic. SPEC.md describes it, and NOTES.md has its rules.
