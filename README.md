# Shared potentiostat controller

A TCP server through which students share one simulated electrochemical cell.
