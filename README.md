# Milking equipment parts finder
A TCP server that tells a dairy technician which spares to bring for one farm's machine.
