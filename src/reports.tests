expect not Probes { sent: 1_000, received: 990 }.is_over(1)
expect Probes { sent: 1_000, received: 989 }.is_over(1)
expect Probes { sent: 1_000, received: 997 }.is_over(0.25)
expect Probes { sent: 1_000_000, received: 999_999 }.is_over(0)
