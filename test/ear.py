"""An ear for the scripts that listen to a saved WAV."""
import cmath
import math

RATE = 48000


def strength(sound, hertz):
    """The amplitude of one pitch in one channel of a sound."""
    turn = math.tau * hertz / RATE
    return 2 * abs(sum(
        sample * (1 - math.cos(math.tau * at / len(sound))) * cmath.exp(-1j * turn * at)
        for at, sample in enumerate(sound))) / len(sound)
