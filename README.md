# turns
A Stet package that lets independent peers spread their repeating tasks evenly around a shared period.
