# One berth passes, one has too many sockets, and one has none.
pontoon A length 60m {
  pedestal P1 at 50m {
    socket P1a 16A
    socket P1b 32A
  }
  berth A1 at 55m cable 10m accepts 16A, 32A

  finger F1 at 20m length 12m {
    pedestal P2 at 10m { socket P2a 16A }
    berth A2 at 6.5m cable 15m accepts 16A
  }

  # A3 is 4m from P2 across the water, but its cable has to go round.
  finger F2 at 24m length 12m {
    berth A3 at 10m cable 15m accepts 16A
  }
}
