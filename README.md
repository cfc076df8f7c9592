# Wedding guest allocation desk

An HTTP service where couples manage invitations, meals and seating, guests reply for their own
party, and caterers see only the final meal totals and allergies.
