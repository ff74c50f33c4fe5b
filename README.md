# reverb

A convolution reverb for a live mixer written in C. It moves a performer from one room's sound to another's without a click.
