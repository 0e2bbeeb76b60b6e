# The Giant's Harvest Reeds

A synthesizer of harvest dances, for reed pipes blown by a sleeping giant.
