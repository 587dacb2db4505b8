/* On a phone, a long countdown would otherwise drop below the bell. */
[role=timer] { flex: 1 }
