# Who Is On Which Turbine

A TCP server that mirrors the whereabouts of offshore technicians, and shows when each boat must start collecting them to beat the weather.
