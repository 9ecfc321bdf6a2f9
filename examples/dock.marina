# Every berth reaches every socket, so each needs its own.
pontoon A length 30m {
  pedestal P1 at 10m {
    socket P1a 16A for A1
    socket P1b 16A
  }
  pedestal P2 at 20m { socket P2a 16A }
  berth A1 at 8m cable 15m accepts 16A
  berth A2 at 12m cable 15m accepts 16A
  berth A3 at 17m cable 15m accepts 16A
}
