# slotcars
Tests a digital slot car layout by racing on it.
