# End the Runaround
A helpline relay that learns which desk really resolves each kind of question, and stops callers from being bounced in circles. It speaks lines of text over TCP.
