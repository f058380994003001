# smeard

An SNTP server that spreads each leap second smoothly over hours. See SPEC.md.
