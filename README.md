# Knots for a Bracelet

Works backward from a small colored motif to the string order and knots that tie it as a friendship
bracelet.
