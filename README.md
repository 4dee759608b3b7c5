# How Could This Gearbox Fail

An HTTP service that interviews an engineer about how a design could fail. See SPEC.md.
