
651091641 8851 21 2 3650
