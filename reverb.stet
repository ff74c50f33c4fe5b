// A convolution reverb that moves from one room to another without a click.
