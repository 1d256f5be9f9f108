# Solar Well For Herds

A UDP server that plays the controller of a solar pump on a slow well.
