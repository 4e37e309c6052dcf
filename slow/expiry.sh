#!/bin/bash
# Lets 1,274,400 reports expire together, on a stopped server and on a running one. It takes about
# seven minutes. Run it as you would full.sh, but it uses the two ports after PORT as well.
set -e
script=$(realpath "$(dirname "$0")/../test/expiry.py")
cases=('--memory 128M --name-size 0' '--memory 256M' '--memory 256M --running')
for i in "${!cases[@]}"; do
  mkdir "case-$i"
  (cd "case-$i" && PORT=$((PORT + i)) "$script" --reports-per-pair 360 --expire-in 240 ${cases[i]}) &
  runs[i]=$!
done

code=0
for i in "${!cases[@]}"; do
  wait "${runs[i]}" || { echo "failed with ${cases[i]}"; code=1; }
done
exit $code
