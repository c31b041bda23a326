3cd8454aba8bee74023c9b7500abc0144420f5669e1e569afe578f68abf42d0b
