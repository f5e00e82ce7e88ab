equipment fan   starts in 5s stops in 10s
equipment valve starts in 2s stops in 1s relies on fan

sensor flame reads 0
  toward 100 at 6000 per minute while valve
  toward 0 at 6000 per minute
