# Notes

## Open questions
- **Is time without signal ever waiting time?** The spec caps a gap at its straight distance, so no: a requested stop in a garage with no signal is free.
- **When is a car waiting?** The spec gives no speed. It's waiting when it takes over 15 s to get 50 m away (12 km/h). A tariff may change both numbers.
- **Does a requested stop have its own price?** The spec only says to mark it. It gets its own lines on the receipt, at the waiting rate.

## Rules that must always hold
1. No moment is charged as both travel and waiting, or twice in any other way.
2. A gap in the signal is charged at no more than the straight distance across it, and the receipt marks it as estimated.
3. The receipt's lines add up exactly to the final fare, and each line is its quantity times its rate.
4. I never pay for a jump that no car could make.
5. I never pay for distance while the car is parked and only its signal wanders.
6. I pay nothing for what happened before the ride started or after it finished.
7. Each part of the ride is charged at the rate of the zone and the hour that it was in.
