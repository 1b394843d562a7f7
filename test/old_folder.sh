#!/bin/sh
# Refunds a sale from journals that were written before there were refunds. That run's lines were
# "sale 30", "card ann 10", "card declined", "card bob" and "close".
set -eu

mkdir shop
base64 -d > shop/till.0 << END
CjIxODQyMTM0OTYgMSAKCjIwOTQ1ODA1NjYgMTUgwedqGbgLCgoxOTM1NjQ3NDkxIDM3IMKuFgDC2LdDYW5uGegDCgozMTc5
OTQzMjExIDY3IMKuFgDBdKAACgoxNDU3Nzc2MzA1IDkxIMKuFgDC2LdIZGVjbGluZWQZ0AcKCjQwNjA3NTQ2NjUgMTI2IMKu
FgDB73sBCgoxNDk4ODUwMTQgMTUxIMKuFgDC2LdDYm9iGdAHCgoyNzg1NTk5NTEzIDE4MSDCrhYAwXSgAgoKMzA2Njg4OTk5
MiAyMDYgwq4WAMGuVwAKCjI0MzE4ODI5NjQgMjMxIMKuFgDBrlcCCgoyMDUwMDY1MzQwIDI1NiDCrhYAwO4HCgoxNTAyODIx
Njc4IDI4MCDCrhYAwN5KCgo0MTE5ODI4NTg1IDMwNCDAK7sKCjM0NTE4OTA5MzAgPTMyNAo=
END
base64 -d > shop/processor.0 << END
CjIxODQyMTM0OTYgMSAKCjk0ODg2ODY3OSAxNSDDgJRFMS0xLTFDYW5uGegDCgoxMDEyODk1MjE0IDQ2IMOAlEUxLTEtMkhk
ZWNsaW5lZBnQBwoKMTg4MjY3NDc4MiA4MyDDgJRFMS0xLTNDYm9iGdAHCgoyNjA4MDY2MDkyIDExNSDCwixFMS0xLTHAlZ4K
CjIzNTM3MTkwNzEgMTQ0IMLCLEUxLTEtM8CVngoKMzM2Mjc5MjMxNCAxNzMgwZuWAQoKNzIzNzUyNDE0ID0xOTQK
END
truncate -s 4096 shop/till.0 shop/processor.0
printf '\n%062d\n' 0 | tr 0 - | tee shop/till.1 > shop/processor.1

printf 'refund 1-1\nclose\n' | "$PROGRAM" run shop --timeout 2m > out
grep -F 'processor: 0.00 in 0 payments, less 30.00 in 2 refunds, net -30.00' out
grep -F 'day 2 closed' out
